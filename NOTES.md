# Notes

## Open questions
There are none.

## Rules that must always hold
1. A depth's witness half-plane contains the spot, and exactly that many items, counting duplicates. No half-plane that contains the spot holds fewer.
2. Stretching, shearing or shifting the data never changes any item's depth or distance.
3. The region of a level is exactly the spots that are at least that deep, so deeper regions always lie within shallower ones.
4. No spot is deeper than the center, and the center doesn't depend on the units of either axis.
5. The bag holds at least half of the items, and none of those is ever called an outlier.
6. A point or spot is called an outlier exactly when its distance exceeds the fence factor, and exactly when the fence doesn't contain it. For the items, that's exactly the list of outliers.
7. The bag lies within the loop, and the loop within the fence.
8. The number of outliers asked for never changes the regions, the center, the bag or any distance. An item that's an outlier for some number is still one for a larger number.
9. Any factor that's printed reads back as the same factor.
10. Repeats, even or not, cost no more memory than README.md says.

## Other rules
- Half-planes, regions, fences and loops include their boundaries. So an item counts itself and is at least 1 deep, and an item exactly on the fence isn't an outlier.
- A spot outside the convex hull has depth 0, as does every spot when there are no items.
- The bag isn't interpolated between two regions, as the published bagplot's is.
- If the bag is a segment or a single spot, so is the fence, and every item off the fence is an outlier.
- The largest fence factor is 92,233,720,368,547,758.07.
- A factor's text may have a plus sign, extra zeros or an exponent of up to three digits, as in "+1.050" or "105e-2", but no spaces or commas.
- The number of outliers asked for may be any Int that's 0 or more, even one above the number of items.
- A distance or a coordinate that's too large for an F64 rounds to infinity, though the distance itself is still finite.
