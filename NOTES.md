# Notes

## Open questions
- **Which region holds "the inner half"?** Usually none holds exactly half of the items. The bag is the deepest region that holds at least half. The published bagplot interpolates between two regions instead, so its bag is somewhat smaller and it may report more outliers.
- **Should a wild item always be an outlier?** It isn't when more than half of the items have depth 1, since the bag is then the hull. In a bell-shaped cloud, that hides it about 80% of the time among 6 items, 40% among 8 and 15% among 10. Along a convex curve, it can happen at any size. The alternative is to use level 2 as the bag in that case, but that would hold fewer than half of the items, against rule 7.
- **How far is "far outside"?** Beyond the bag enlarged three times about the center, as in a bagplot. The caller can choose another factor.
- **Which point is the center, when many are equally deep?** The center of gravity of the deepest region, which is the usual Tukey median.

## Rules that must always hold
1. A depth's witness half-plane contains the spot, and exactly that many items, counting duplicates.
2. No half-plane that contains the spot holds fewer items than its depth.
3. Stretching, shearing or shifting the data never changes any item's depth.
4. Deeper regions always lie within shallower ones.
5. The region of a level is exactly the spots that are at least that deep.
6. No spot is deeper than the center, and the center doesn't depend on the units of either axis.
7. The bag holds at least half of the items, and none of those is ever called an outlier.

## Other rules
- Half-planes and regions include their boundaries. So an item counts itself and is at least 1 deep, and an item exactly on the fence isn't an outlier.
- A spot outside the convex hull has depth 0, as does every spot when there are no items. Level 0 has no region.
- Many half-planes could be a depth's witness. The one returned has no item on its boundary, apart from any at the spot.
- A region's corners run counterclockwise, from the leftmost of the lowest.
- If more than half of the items have depth 1, as is common in a very small scatter, the bag is the hull and there are no outliers.
- If the bag is a segment or a single spot, so is the fence, and every item off the fence is an outlier.
- A fence factor is at least 1, and has up to two decimal places.
