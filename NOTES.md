# Notes

## Open questions about the spec

None.

## Rules that must always hold

Of a single trip:

1. The shares add up to the trip's cost, to the cent.
2. Families with the same stop and number of riders pay the same for the ride, parking included,
   apart from one rounding cent. Only their own extras can set them further apart.
3. A family with nobody in the car pays nothing.
4. What I pay for distance and tolls is my family's average added cost, rounded down, plus any spare
   cent. Spare cents go to the families that lost the most by rounding down. In a tie, the family
   that's listed first pays the cent.
5. The driver gets back what the trip cost, less their own family's share.
6. Nobody is paid to ride, and nobody pays more than the whole trip cost.
7. The items on my bill add up to my share, and I pay nobody else's extras.
8. A trip that's otherwise sound is settled if it has every road that README.md asks for. If it
   lacks one, it's refused, and the refusal names a road that some group with a rider would drive.
9. Listing or leaving out a road that no group would drive changes nobody's bill.
10. The route makes every stop that has riders, in the pickup order. The trip's distance, tolls and
    running cost are those of the roads along it.
11. A group's price is that of the cheapest run that picks up its riders.
12. What I pay for tolls is my family's average added tolls, rounded as in rule 4. The tolls on the
    bills add up to those on the route.
13. If anybody rides, the parking on the bills adds up to the fee, to the cent, and the families in
    the car pay the same for it, to within a cent. If nobody rides, it isn't charged. It doesn't
    change the route, or what I pay on that run for distance, tolls, riders or extras.
14. Each odd cent for parking goes to the first family in the car that has none yet, in the order
    that breaks a tie for a spare cent. But a family is passed over for as long as that cent would
    put it two cents ahead of one with the same stop and number of riders.

Of a term:

15. Every run keeps rules 1 to 14, but for who pays a tied cent. That's the family that has paid the
    fewest spare cents on earlier runs, and then the one that's listed first. Spare cents for distance
    and tolls together are counted, and so are odd cents for parking. Toll items break ties in the
    same order, and their cents aren't counted.
16. Two families with the same stop, and equal riders on every run, have shares at most one cent
    apart over the whole term, before extras.
17. A run starts at the driver's stop and picks up there first. A `home` run is that whole route
    backwards, and each road is priced in the direction driven.
18. My balance is the cost of the runs that I drove, plus the payments that I sent, less my shares and
    the payments that I received. The balances add up to zero.
19. The transfers leave every family at exactly zero, and no shorter list would. Nobody both pays and
    receives.
20. A term with any fault is refused whole, and the refusal says which run or payment has it.
21. Saving a term's result and reading it back changes nothing in its statements. A result whose parts
    don't fit together gets an error that the caller can handle, and never a panic or fewer lines.
22. Every extra in a settled term is either charged, or shown in the statements as waived.

## Other rules

The owner has decided these thirteen:

- A group is priced by its cheapest route, which may pass other stops that have riders. Otherwise a
  stop that avoids a toll could get a family paid to ride.
- A family with nobody in the car doesn't pay its extras. They're returned as waived, and aren't part
  of the trip's cost.
- More riders cost more only by the cost per rider, which is 0 unless the parents set it. Distance and
  tolls are divided among families, and not among children.
- The pickup order is of stops, and not of families.
- A group's direct road is needed even if a detour would be cheaper. So the roads that a group "would
  drive" are those from the start straight through its own stops to the school, and on to `return_to`.
- A family may pay more than it would cost to take it alone, since every group keeps to the pickup
  order. Shares aren't capped.
- A bill can show tolls on a day when none was paid. If Berg's stop takes the car off a road with a
  toll of 1.00, Ito's bill has 0.50 for tolls and Berg's has -0.50.
- Names that only look alike aren't the same. "Ito" and "Ito " are two families and get two bills,
  and so are two encodings of "José".
- On a `home` run, a tie between two detours goes by the pickup order, and not the order driven. So a
  run home has the same bills as the run there if each road is the same both ways.
- Parking never sets two neighbors two cents apart (rule 14). If three families with the same stop and
  riders share a fare of 1.00 and parking of 1.00, they pay 0.67, 0.67 and 0.66. A family with no such
  neighbor may pay both a spare cent and an odd cent.
- Transfers are worked out afresh from the balances, so recording one as paid may change the others.
- A single trip follows its pickup order as typed, even back to its start.
- How strictly a caller of the library reads its own JSON is the caller's choice.

For a trip, and for each run of a term:

- The driver's family pays a share like any other. Who drove changes only who is owed.
- Every group's run begins at `start`, and the empty group costs nothing. So does a run with no riders.
- A route's running cost is rounded to the cent once, and half a cent goes up.
- The distance item is what's left of a family's part after its tolls, so it can be up to two cents
  from its exact value. Either item can be negative, as when a stop takes the car off a toll road.
- Of two routes with the same price, a group takes the direct one. Of two such detours, it takes
  the one that skips the last stop at which they differ. Prices are compared in whole cents. This
  only changes how much of a bill is called tolls.
- Families with no riders count toward the limit of eight, but their stops need no roads.
- Names have to match exactly, and can't be blank. A name or label is blank if it would be without the
  direction marks U+200E, U+200F and U+061C. One that has more in it is kept as given.
- A trip is refused if it repeats a family, a stop or a road in one direction, if a road names an
  unknown place or goes from a place to itself at a cost, or if the JSON has an unknown field.
- The command refuses half an emoji, such as a lone `\ud83d`, and says where it is, with its line.
- No number may be negative. Money has up to 2 decimal places, a distance 3 and a rate 4, and more
  are refused and not rounded.
- To keep the arithmetic exact, an amount is at most a billion, a distance or a rate at most 100,000,
  and a family has at most 10,000 riders and a million extras.
- The report leaves out distance, tolls, parking or riders where the amount is 0.
- In the report, a control character in a name shows as U+FFFD, and an invisible direction mark is
  left out. The JSON keeps names as they were given.

For a term:

- Every spare cent for distance and tolls is counted, whether or not a tie decided it. With an odd
  cent for parking, a family can pay two on one run.
- Its families, roads and pickup order are checked even if it has no runs. But a stop has to be in a
  pickup order only for a run on which it has riders and isn't the driver's.
- A road may name the school, a family's stop, or a stop in the term's or any run's pickup order.
- No pickup order may list a stop twice, even the driver's.
- A missing road is named in the direction that the run would drive it.
- A payment is an amount, so it's at most a billion. The limit of a million extras is for each family
  on each run.
- To keep the sums exact, the runs' costs and the payments add up to at most 10,000,000,000,000,000,
  which is more than the largest trip costs.
- The command's refusals count runs, payments, and a run's extras and stops from 1. They leave out a
  label that's missing, given twice in its run or can't be read. A caller who reads its own JSON gets
  the reader's own errors.
- Any other value that's refused as the JSON is read is named by its path, which counts from 0, as in
  `roads[0].toll`. Input that isn't JSON in UTF-8 is refused as a whole, and names no run.
- A statement has a line for a run that the family rode in or drove, even if it cost nothing.
