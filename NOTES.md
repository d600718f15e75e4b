# Notes

## Open questions about the spec

1. **What if skipping a stop costs more than making it?** A direct road can have a toll that the
   road past somebody's house avoids. Priced on the direct road, a small group could cost more than
   the whole trip, so one family would be paid to ride and the others would fund it. Instead, a
   group is priced by its cheapest route, which may pass other stops that have riders. Where no
   detour is cheaper than the direct road, this changes nothing.
2. **Does a family with nobody in the car pay its extras?** The spec says that it pays nothing, so
   it doesn't. Its extras are returned as waived, and aren't part of the trip's cost.
3. **Should a family with more riders pay more?** Only by the cost per rider, which is 0 unless the
   parents set it. Distance and tolls are divided among families, and not among children.
4. **Is the pickup order of families or of stops?** Of stops. If two neighbors could be picked up at
   different points of the run, they wouldn't pay the same.
5. **Is a group's direct road needed if a detour would be cheaper?** Yes. Without the road, there's
   no telling which is cheaper. So the roads that a group "would drive" are those from the start
   straight through its own stops to the school, and on to `return_to`.
6. **May a family pay more than it would cost to take it alone?** It may, since every group keeps to
   the pickup order. Say the run starts at the school, two families live 5 miles up one road, and a
   third lives half a mile up it and is picked up between them. At 0.50 a mile, the third would cost
   0.50 alone, and pays 1.67. Capping a share would mean that it's no longer a Shapley value.
7. **Should a bill show tolls on a day when none was paid?** It can. If Berg's stop takes the car off
   a road with a toll of 1.00, Ito's bill has 0.50 for tolls and Berg's has -0.50. Dividing only the
   tolls that were paid would change the items, and no total.
8. **Are names that only look alike the same?** No. "Ito" and "Ito " are two families and get two
   bills, and so are two encodings of "José". Such pairs could be refused instead.

## Rules that must always hold

1. The shares add up to the trip's cost, to the cent.
2. Families with the same stop and number of riders pay the same for the ride, apart from one
   rounding cent. Only their own extras can set them further apart.
3. A family with nobody in the car pays nothing.
4. What I pay for distance and tolls is my family's average added cost, rounded down, plus any spare
   cent. Spare cents go to the families that lost the most by rounding down. In a tie, the family
   that's listed first pays the cent.
5. The driver gets back what the trip cost, less their own family's share.
6. Nobody is paid to ride, and nobody pays more than the whole trip cost.
7. The items on my bill add up to my share, and I pay nobody else's extras.
8. A trip that's otherwise sound is settled if it has every road that README.md asks for. If it
   lacks one, it's refused, and the refusal names a road that some group with a rider would drive.
9. Listing or leaving out a road that no group would drive changes nobody's bill.
10. The route makes every stop that has riders, in the pickup order. The trip's distance, tolls and
    running cost are those of the roads along it.
11. A group's price is that of the cheapest run that picks up its riders.
12. What I pay for tolls is my family's average added tolls, rounded as in rule 4. The tolls on the
    bills add up to those on the route.

## Other rules

- The driver's family pays a share like any other. Who drove changes only who is owed.
- Every group's run begins at `start`, and the empty group costs nothing. So does a run with no riders.
- A route's running cost is rounded to the cent once, and half a cent goes up.
- The distance item is what's left of a family's part after its tolls, so it can be up to two cents
  from its exact value. Either item can be negative, as when a stop takes the car off a toll road.
- Of two routes with the same price, a group takes the direct one. Of two such detours, it takes
  the one that skips the last stop at which they differ. Prices are compared in whole cents. This
  only changes how much of a bill is called tolls.
- Families with no riders count toward the limit of eight, but their stops need no roads.
- Names have to match exactly, and can't be blank.
- A trip is refused if it repeats a family, a stop or a road in one direction, if a road names an
  unknown place or goes from a place to itself at a cost, or if the JSON has an unknown field.
- No number may be negative. Money has up to 2 decimal places, a distance 3 and a rate 4, and more
  are refused and not rounded.
- To keep the arithmetic exact, an amount is at most a billion, a distance or a rate at most 100,000,
  and a family has at most 10,000 riders and a million extras.
- The report leaves out distance, tolls or riders where the amount is 0.
- In the report, a control character in a name shows as U+FFFD, and an invisible direction mark is
  left out. The JSON keeps names as they were given.
