# Notes

## Open questions
None.

## Rules that must always hold
1. Two registrations are in one group exactly when a chain of standing claims links them. So a
   retraction splits a group only if no other chain connects it.
2. Retracting a claim retracts only that claim. Another shelter's claim about the same pair survives.
3. A retracted claim or denial never comes back, however late or often an old message arrives.
4. Shelters that have received the same changes show the same groups, whatever the order and despite
   restarts.
5. Nothing that a shelter has confirmed to its staff or shown to a peer is lost in a crash, and no id
   ever names two changes.
6. Shelters that can reach each other catch up, even if the shelter that made a change is gone.
7. When shelters edit the same detail without seeing each other's edit, neither value is lost.
8. A value is never shown beside a correction that came after it, even if the corrections between
   them are late or lost.
9. A detail or a reason that's shown in quotes, if typed back as shown, is saved as the same text,
   control characters aside.
10. Searching a detail for a value that a registration has or had, with a letter or digit in it,
    finds that registration's group, even if the value has an `=` in it.
11. Shelters reach each other exactly when the latest partition puts them together.
12. While a shelter holds a standing denial, it never suggests joining those two people, or lets its
    staff join them, even through a chain. If they're joined anyway, it shows the dispute.
13. A denial never changes a group.
14. Shelters that hold the same changes give the same review.
15. `accept` only claims pairs that the review listed with all three details when the command began.
16. Every claim that `accept` confirms survives a crash.
17. `accept` never joins the two registrations of a standing denial or of a retracted claim, even
    through a chain.
18. `accept` never makes a group of more than five registrations.

## Other rules that a user would notice
- A registration needs one detail that isn't blank, but not a name, since some evacuees can't give one.
- Details are free text, with the spaces at each end removed. Control characters, which include
  direction marks and line separators, are shown as �. A `"` or a `\` is shown with a `\` before it,
  as it's typed.
- A staff command may be indented. Outside quotes, the spaces between the words of a reason or a
  query become one space.
- A shelter refuses to claim, deny or correct anything but a registration that it holds, to pair a
  registration with itself, and to retract anything but a claim or a denial that it holds and that
  still stands. A refusal calls a denial a claim.
- Any shelter that holds a claim or a denial may retract it. The lookup says who did.
- A chain counts through a registration that hasn't arrived. The group is shown whole, with that
  member marked as not received.
- A shelter refuses a second claim about a pair while its own first one stands. After a retraction,
  it can claim the pair again, under a new id. Another shelter's claim about the pair never stops it
  from making one. The same goes for denials, and a claim and a denial never repeat each other.
- After those refusals, a shelter refuses a claim that would join two groups which a standing denial
  keeps apart, and names the first such denial by id. It accepts a claim within one group, even a
  disputed one, and a denial within one group, which is disputed at once.
- A review judges each pair of groups by itself. So it may suggest one group for each of two that are
  kept apart. Once staff claim one of those matches, the other is no longer suggested, or allowed.
- `accept` isn't held back by a retracted denial, nor by a denial or a retracted claim within one
  group. It writes a set's size as a lookup does, as in `(1,000 registrations)`.
- A review doesn't compare the details of a registration that hasn't arrived, since no lookup shows
  them. It does list a dispute between such registrations.
- In a review, a name's characters are counted once case, accents and punctuation are dropped, so ß
  is two. Swapping two characters is two changes.
- A group's name is its first id, by shelter name and then number, so it can change when groups
  merge or split. A registration's id never changes.
- In a search or a review, a digit is 0 to 9 in any script, so ² and Ⅷ are punctuation. The letters ʼ
  and ʻ are ignored as accents are, unless the text has no other letter or digit.
- A birth date is split before its accents are dropped, so a ʼ between two digits parts them.
- An id that isn't known to be a registration's is searched for as a name, so `find n-9` has the
  words n and 9.
- A registration's id finds its group, and no names, as soon as a claim, a denial or a correction
  about it has arrived. Its details are only shown once it has arrived itself.
- A lookup also lists the retracted claims that name any member of the group.
- A change whose save was cut short by a crash is either kept whole or not at all. Staff get no id
  for it, and have to look. If it wasn't kept, the shelter's next change takes its number.
- Crashing or restarting a shelter cancels a `crash NAME saving` that hasn't happened yet.
- A shelter that's waiting for its `crash NAME saving` has no random crashes, which would cancel it.
