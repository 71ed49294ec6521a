# Reviews

## 2027-01-08, at 56f2f35

I found no wrong answer and no panic. There are two bugs of cost, both with points along a curve.

### What I tried
All of it went through a separate program that adds the package.
- 6,000 scatters of up to 40 items, and 37,000 plots of them by number and by factor. They had repeats, ties, items in line or on a parabola, skew, extreme shears and the ends of Int. Depths, witnesses, regions, centers, factors, outliers, fences, loops, distances, rankings, screening and floats all agreed with an exact model written for this review.
- Scatters of 100 to 2,000 items that were sheared, reflected or turned. The center moved with them, and the distances, outliers and found factor stayed the same.
- The README's example, the demo, no items, spots with 400 digits, and printing the largest factor and passing it on.
- The time and memory of about 25 shapes of scatter. Asking by number always cost about a bagplot and a ranking, as the ticket asks.

### Bugs
Below, `circle(n, r)` is the points (r cos(2πk/n), r sin(2πk/n)), rounded, for k from 0 to n - 1.

**1. Uneven repeats along a curve take gigabytes, and can get the program killed.**
- Input: `bagplot` of 1,000,000 readings, each drawn at random from `circle(720, 10⁹)`. That's the bench's `compass`, in half degrees.
- Right answer: a plot in a few hundred MB. README.md says that a repeat costs up to about 200 bytes, and that repeats add little to a call's cost. The 720 points alone take 14 MB and 0.4 s. Repeated evenly to 1,000,080 items, they take 127 MB and 0.8 s.
- What it did: it took 5.7 GB and 35 s. `center`, which returns one spot, took as much memory. README.md does allow for outlines, at four times the memory for twice the points, but this is 6.6 times its row for 360 points. Only a comment in tukey.stet warns of uneven repeats.
- With 1,440 points, I stopped it at 9 GB, where even repeats take 158 MB. With each of 3,600 points repeated 200 to 356 times, one plot took 104 s. Asking for a second, while keeping the first, used up a 24 GB machine, and the program was killed.

**2. Ranking 2,000 items on two circles takes minutes, where their bagplot takes seconds.**
- Input: `circle(n, r) + circle(n, 0.6 r)`, with a large r.
- Right answer: at most ten times as long as `bagplot`, which is README.md's limit for `ranking` and `fence.corners()` along a curve. Coordinates may be any Int.
- What it did: it kept to that at r = 10⁹, but took up to 64 times as long with larger ones. Asking by number is about as slow.

| n | r | `bagplot` | `ranking` | `fence.corners()` | Asked for 10 |
|-:|-:|-:|-:|-:|-:|
| 1,001 | 10⁹ | 3 s | 28 s | 8 s | 29 s |
| 1,001 | 10¹² | 4 s | 69 s | 15 s | 73 s |
| 1,001 | 10¹⁸ | 5 s | 323 s | not timed | 227 s |
| 501 | 10¹⁸ | 1 s | 32 s | 16 s | 28 s |

Against the last of those, `is_outlier_at` takes 28 ms for each spot, which is 1,000 times what `is_outlier` takes for the same place.

### For the owner to decide
These follow the rules as they're written, but could hurt a user.
1. **Should a tie hide the wildest items?** Take the 100 points from (0, 0) to (9, 9), and four readings stuck at (9999, 9999). Asked for 3, it gives no outliers, and a factor of 3331.50, which would let nearly anything through in the next batch. Asked for 4, it gives those four at 1.80. Smaller shortfalls are common: of 50 bell-shaped clouds of 1,000 items, asked for 50, 19 gave fewer, and as few as 45. This is the first open question in NOTES.md.
2. **Should a wild value that's repeated often be missed?** With 12 of those stuck readings, `bagplot` reports all 12. With 13, they're in the bag, and it reports none. With 20, asking for 20 gives 20 ordinary points and no stuck one. The bag's level is 13 or more, so README.md's warning about small scatters and level 1 doesn't cover it.
3. **Should a number be exceeded without a refusal?** With 60 items at (0, 0) and 40 elsewhere, asking for 0 or for 3 gives all 40, at a factor of 1.00. This is the second open question in NOTES.md.
4. **Should asking by number miss a wild item when the bag is the hull?** Asked for 1, (0, 0), (4, 0), (4, 4), (0, 4), (2, 2), (9000, 2) give none. That was settled for `bagplot` before a caller could ask by number.

## 2027-01-08, at f263d0f

This review looked where the one above didn't, and its numbers carry on from that one's. I found no wrong answer and no panic in the package. There's one more bug of cost, which widens bug 1 to ordinary data. The code hasn't changed, so bugs 1 and 2 are still open.

### What I tried
All of it went through separate programs that add the package.
- 327 scatters of 41 items or more, asked for by number. They had headings too close for floats to tell apart, powers of two, the ends of Int among small readings, very long centers, items mostly in line, and uneven repeats of up to 900. Depths, witnesses, bags, deepest regions, centers, distances, rankings, factors, outliers, fences and loops all agreed with a new exact model.
- Lowest terms, `to_floats()` and printing, which aren't proved, on 60,000 spots with up to thousands of digits. They were built to be hard for gcd, or to fall halfway between two floats, including the smallest and the largest. All agreed with Python's.
- A plot worked out in a `const`, one plot shared by `parallel.map`, ranking no readings, and releasing a program that uses the package.
- The cost of screening 100,000 readings against nine kinds of scatter, of readings whose low bits are all 0, and of the loop and the center's depth along a curve. None of those took over 6 s.
- The cost of a million readings or more that repeat, with no curve.

### Bugs
**3. Uneven repeats take gigabytes in a plain grid or cloud too.**
- Input: `bagplot` of 1,000,000 readings whose x and y are each drawn at random from 0 to 99, as two whole percentages might be.
- Right answer: a plot in about 250 MB. The 10,000 distinct points alone take 49 MB, and README.md says that a repeat costs up to about 200 bytes. It does say that each different region keeps an outline, but it and tukey.stet only warn of the cost along a curve.
- What it did: it took 1.8 GB, or 1,800 bytes for each repeat. That's 12 times the memory of even repeats, and twice the time (28 s against 13 s). `center` took as much.

| Items | Distinct points alone | Repeated evenly | Drawn at random |
|-|-:|-:|-:|
| 1,000,000 on a 100 by 100 grid | 49 MB | 148 MB | 1,830 MB |
| 4,000,000 on the same grid | 49 MB | 502 MB | 2,990 MB |
| 1,000,000 from a cloud of 5,000 points | 22 MB | 131 MB | 1,160 MB |
| 1,000,000 rounded from a normal cloud, with a deviation of 15 | 54 MB | not tried | 1,270 MB |

### For the owner to decide
These follow the rules as they're written, but could hurt a user.

5. **Should ordinary items outrank a wild one when the center is on the bag's boundary?** Take the 100 points from (0, 0) to (9, 9), 60 idle readings at (0, 0), and (900, 900). The bag has an area, but the center is its corner. So 50 of the ordinary points are at an infinite distance, and (0, 1) ranks farthest of all. Asked for 1, the plot gives those 50 but not (900, 900), at a factor of 154.69. Unlike in question 3, under 40% of the items are alike, and asking by number loses a wild item that `bagplot` reports.
6. **Should a steady reading's jitter hide a wild one?** Take (x, 20) for x from 0 to 99, but with y at 21 where x ends in 3, and 19 where it ends in 7. Add (50, 9000) and (9000, 20). The bag is a segment, so the 20 readings that are off by one rank ahead of both wild ones. Asked for 2, the plot gives 21 outliers, and (9000, 20) isn't one of them.
7. **Should README.md warn of what `centroid()` costs along a curve?** For `circle(2001, 10⁹)`, the centroids of all the regions took 132 s, against 4 s for the plot. I don't call that a bug, since nothing promises less, and each took about 0.13 s.
8. **Should there be a checked way to read a factor back from a report?** `FenceFactor.read(text)` doesn't compile, and nor does `FenceFactor.of` on the caller's own Decimal, which is what the compiler advises. `FenceFactor.units(hundredths)` works, but for 0.99 it panics unless the caller tests first.
