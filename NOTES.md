# Notes

## Open questions about the spec

None.

## Rules that must always hold

Rules 1 to 12 hold for a single trip, and for each run of a term.

### Routes and roads

1. The route makes every stop that has riders, in the pickup order. The trip's distance, tolls and
   running cost are those of the roads along it.
2. A group's price is that of the cheapest route that picks up its riders, which may pass other
   stops that have riders. Otherwise a stop that avoids a toll could get a family paid to ride.
3. A trip that's otherwise sound is settled if it has every road that some group with a rider would
   drive. Those lead from the start straight through the group's own stops to the school, and on to
   `return_to`, even if a detour would be cheaper. If one is missing, the refusal names it. Listing
   or leaving out any other road changes nobody's bill.

### Shares

4. The shares add up to the trip's cost, to the cent.
5. What I pay for distance and tolls is my family's average added cost, rounded as in rule 10. What
   I pay for tolls is its average added tolls, rounded in the same way, and the tolls on the bills
   add up to those on the route.
6. The items on my bill add up to my share, and I pay nobody else's extras.
7. A family with nobody in the car pays nothing. Its extras are returned as waived, and aren't part
   of the trip's cost. Every extra is either charged, or shown as waived in the report or the
   statements.
8. Nobody is paid to ride, and nobody pays more than the whole trip cost.
9. The driver's family pays a share like any other, and gets back the rest of what the trip cost.
   Given the same start and pickup order, who drove changes only who is owed.

### Rounding and parking

10. Each family's exact amount is rounded down, and the spare cents go to those that lost the most
    by it. In a tie, the family whose turn is first pays the cent. On a single trip, turns go in the
    order that the families are listed, and in a term they go by rule 14.
11. If anybody rides, the parking on the bills adds up to the fee, to the cent, and the families in
    the car pay the same for it, to within a cent. If nobody rides, it isn't charged. It doesn't
    change the route, or what I pay on that trip for distance, tolls, riders or extras.
12. Neighbors, who have the same stop and number of riders, pay the same apart from one rounding
    cent, parking included. Only their own extras can set them further apart. So each odd cent for
    parking goes to the first family in turn that's in the car and has none yet, but a family is
    passed over for as long as that would put it two cents ahead of a neighbor. Three neighbors who
    share a fare of 1.00 and parking of 1.00 pay 0.67, 0.67 and 0.66. A family with no neighbor may
    pay both a spare cent and an odd cent.

### Terms

13. A run starts at the driver's stop and picks up there first. A `home` run is that whole route
    backwards, and each road is priced in the direction driven.
14. The first turn to pay a cent goes to the family that has paid the fewest spare cents on earlier
    runs, and then to the one that's listed first. Every spare cent for distance and tolls together
    is counted, whether or not a tie decided it, and so is every odd cent for parking. Toll items
    break ties in the same order, and their cents aren't counted.
15. Two families that are neighbors on every run have shares at most one cent apart over the whole
    term, before extras.
16. My balance is the cost of the runs that I drove, plus the payments that I sent, less my shares
    and the payments that I received. The balances add up to zero.
17. The transfers leave every family at exactly zero, and no shorter list would. Nobody both pays
    and receives.
18. A term with any fault is refused whole, and the refusal says which run or payment has it.
19. Saving a term's result and reading it back changes nothing in its statements. A result whose
    parts don't fit together gets an error that the caller can handle, and never a panic or fewer
    lines.

## Other rules

### Prices

- Every group's route begins at `start`. A group with no riders costs nothing, and so does a trip
  with none.
- A route's running cost is rounded to the cent once, and half a cent goes up.
- Of two routes with the same price in whole cents, a group takes the direct one. Of two such
  detours, it takes the one that skips the last stop at which they differ. This only changes how
  much of a bill is called tolls. "Last" goes by the pickup order even on a `home` run, so a run
  home has the same bills as the run there if each road is the same both ways.
- More riders cost more only by the cost per rider, which is 0 unless the parents set it. Distance
  and tolls are divided among families, and not among children.
- A family may pay more than it would cost to take it alone, since every group keeps to the pickup
  order.
- The distance item is what's left of a family's part after its tolls, so it can be up to two cents
  from its exact value. Like the toll item, it can be negative.

### Names

- Names have to match exactly. "Ito" and "Ito " are two families and get two bills, and so are two
  encodings of "José".
- A name or label is blank if it would be without the direction marks U+200E, U+200F and U+061C. One
  that has more in it is kept as given.

### Limits

- No number may be negative. Money has up to 2 decimal places, a distance 3 and a rate 4, and more
  are refused and not rounded.
- To keep the arithmetic exact, a cost or a payment is at most a billion, and a distance or a rate
  at most 100,000. On each trip or run, a family has at most 10,000 riders and a million extras.
- Families with no riders count toward the limit of eight.

### What's refused

- A trip is refused if it repeats a family, a stop or a road in one direction, or if a road names an
  unknown place or goes from a place to itself at a cost.
- A term's families, roads and pickup order are checked even if it has no runs. None of its pickup
  orders may list a stop twice, even the driver's. But a stop has to be in a pickup order only for a
  run on which it has riders and isn't the driver's.
- A term's road may name the school, a family's stop, or a stop in the term's or any run's pickup
  order.

### How a refusal is worded

- A missing road is named in the direction that the run would drive it.
- The command counts a run's extras and stops from 1, as it does runs and payments. It leaves out a
  label that's missing, given twice in its run or can't be read.
- Any other value that's refused as the JSON is read is named by its path, which counts from 0, as
  in `roads[0].toll`. A caller who reads its own JSON always gets the reader's own errors.
- Input that isn't JSON in UTF-8 is refused as a whole, and names no run.
- The command refuses half an emoji, such as a lone `\ud83d`, and says where it is, with its line.

### Reports and statements

- A bill leaves out distance, tolls or riders where the amount is 0, as it does parking.
- A control character in a name shows as U+FFFD, and an invisible direction mark is left out. The
  JSON keeps names as they were given.
- A statement has a line for a run that the family rode in or drove, even if it cost nothing.
