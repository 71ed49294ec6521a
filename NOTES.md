# Notes

## Open questions
There are none.

## Rules that must always hold
1. A depth's witness half-plane contains the spot, and exactly that many items, counting duplicates.
2. No half-plane that contains the spot holds fewer items than its depth.
3. Stretching, shearing or shifting the data never changes any item's depth.
4. Deeper regions always lie within shallower ones.
5. The region of a level is exactly the spots that are at least that deep.
6. No spot is deeper than the center, and the center doesn't depend on the units of either axis.
7. The bag holds at least half of the items, and none of those is ever called an outlier.
8. A point or spot is called an outlier exactly when its distance exceeds the fence factor, and exactly when the fence doesn't contain it. For the items, that's exactly the list of outliers.
9. The bag lies within the loop, and the loop within the fence.
10. Stretching, shearing or shifting the data never changes any item's distance.
11. An item that's an outlier when some number is asked for is still one when a larger number is.
12. The number of outliers asked for never changes the regions, the center, the bag or any distance.
13. Any factor that's printed reads back as the same factor.
14. Repeats, even or not, cost no more memory than README.md says.

## Other rules
- The bag is the deepest region that holds at least half of the items. It isn't interpolated between two regions, as the published bagplot's is.
- The center is the center of gravity of the deepest region.
- The fence factor is 3 unless the caller chooses another, or asks for a number of outliers. It's from 1 to 92,233,720,368,547,758.07, and has up to two decimal places.
- A factor's text may have a plus sign, extra zeros or an exponent of up to three digits, as in "+1.050" or "105e-2", but no spaces or commas.
- The number of outliers asked for may be any Int that's 0 or more, even one above the number of items.
- A plot has fewer outliers than were asked for at a tie or at the bag. Items whose distances tie at the cut, or round up to the same hundredth, all stay within the fence, as do the items in the bag.
- A plot has more outliers than were asked for when no factor reaches them, because their distances are infinite or above the largest factor. The factor is then the least that leaves all the rest within the fence.
- Half-planes and regions include their boundaries. So an item counts itself and is at least 1 deep, and an item exactly on the fence isn't an outlier.
- A spot outside the convex hull has depth 0, as does every spot when there are no items. Level 0 has no region.
- Many half-planes could be a depth's witness. The one returned has no item on its boundary, apart from any at the spot.
- The corners of a region, a fence or a loop run counterclockwise, from the leftmost of the lowest.
- When the bag is the hull, as it is if more than half of the items have depth 1, no item is an outlier, however wild.
- If the bag is a segment or a single spot, so is the fence, and every item off the fence is an outlier.
- A distance is the least factor, 0 or more, by which the bag must be scaled about the center to contain a spot. It's infinite if no factor is enough, and otherwise a fraction in lowest terms.
- Infinite distances equal each other and exceed all others. In a ranking, ties go to the lower index.
- A distance that's too large for an F64 rounds to infinity, as a spot's coordinate does. The distance itself is still finite.
- A reading that's screened isn't added to the items, so it doesn't count toward its own depth.
- The loop is the convex hull of the bag and the items that aren't outliers.
- Along a curve, the regions may take nearly cubic time.
