# Notes

## Open questions about the spec

1. **What if skipping a stop costs more than making it?** A direct road can have a toll that the
   road past somebody's house avoids. Priced on the direct road, a small group could cost more than
   the whole trip, so one family would be paid to ride and the others would fund it. Instead, a
   group is priced by its cheapest route, which may pass other stops of that day's run. Where no
   detour is cheaper than the direct road, this changes nothing.
2. **Does a family with nobody in the car pay its extras?** The spec says that it pays nothing, so
   it doesn't. Its extras are returned as waived, and aren't part of the trip's cost.
3. **Should a family with more riders pay more?** Only by the cost per rider, which is 0 unless the
   parents set it. Distance and tolls are divided among families, and not among children.
4. **Is the pickup order of families or of stops?** Of stops. If two neighbors could be picked up at
   different points of the run, they wouldn't pay the same.

## Rules that must always hold

1. The shares add up to the trip's cost, to the cent.
2. Families with the same stop and number of riders pay the same for the ride, apart from one
   rounding cent. Only their own extras can set them further apart.
3. A family with nobody in the car pays nothing.
4. What I pay for distance and tolls is my family's average added cost, to within a cent.
5. The driver gets back what the trip cost, less their own family's share.
6. Nobody is paid to ride, and nobody pays more than the whole trip cost.
7. The items on my bill add up to my share, and I pay nobody else's extras.
