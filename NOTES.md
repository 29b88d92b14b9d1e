# Notes

## Rules that must always hold
Tests cite these by number.

1. Two registrations are in one group exactly when a chain of standing claims links them. So a
   retraction splits a group only if no other chain connects it, and a denial never changes a group.
2. Retracting a claim retracts only that claim. Another shelter's claim about the same pair survives.
3. A retracted claim or denial never comes back, however late or often an old message arrives.
4. Shelters that have received the same changes show the same groups and give the same review,
   whatever the order and despite restarts.
5. Nothing that a shelter has confirmed to its staff, even in an `accept`, or shown to a peer is lost
   in a crash, and no id ever names two changes.
6. Shelters that can reach each other catch up, even if the shelter that made a change is gone.
7. When shelters edit the same detail without seeing each other's edit, neither value is lost.
8. A value is never shown beside a correction that came after it, even if the corrections between
   them are late or lost.
9. A detail or a reason that's shown in quotes, if typed back as shown, is saved as the same text,
   control characters aside.
10. Searching a detail for a value that a registration has or had, with a letter or digit in it,
    finds that registration's group, even if the value has an `=` in it.
11. Shelters reach each other exactly when the latest partition puts them together.
12. While a shelter holds a standing denial, it never suggests joining those two people, or lets its
    staff join them, by hand or by `accept`, even through a chain. If they're joined anyway, it shows
    the dispute.
13. `accept` only claims pairs that the review listed with all three details when the command began.
14. `accept` never joins the two registrations of a retracted claim, even through a chain.
15. `accept` never makes a group of more than five registrations.

## Other rules that a user would notice

### Typing
- A staff command may be indented. Outside quotes, the spaces between the words of a reason or a
  query become one space.
- Details are free text, with the spaces at each end removed. Control characters, which include
  direction marks and line separators, are shown as �. A `"` or a `\` is shown with a `\` before it.

### Refusals
- A registration needs one detail that isn't blank, but not a name, since some evacuees can't give one.
- A shelter refuses to claim, deny or correct anything but a registration that it holds, and to pair a
  registration with itself.
- It retracts any claim or denial that it holds and that still stands, whoever made it, and refuses to
  retract anything else.
- It refuses a second claim about a pair while its own first one stands. After a retraction, it can
  claim the pair again, under a new id. Another shelter's claim about the pair never stops it from
  making one. The same goes for denials, and a claim and a denial never repeat each other.
- Those refusals call a denial a claim. They come before the refusal of a claim that would join two
  groups which are kept apart, and that one names the first such denial by id.
- A shelter accepts a claim within one group, even a disputed one, and a denial within one group,
  which is disputed at once.

### Groups and lookups
- Ids are ordered by shelter name and then by number. A group's name can change when groups merge or
  split.
- A chain counts through a registration that hasn't arrived. The group is shown whole, with that
  member marked as not received.
- A registration's id finds its group, and no names, as soon as a claim, a denial or a correction
  about it has arrived. Its details are only shown once it has arrived itself.
- An id that isn't known to be a registration's is searched for as a name, so `find n-9` has the
  words n and 9.
- A lookup lists the retracted claims that name any member of the group, and the retractions of each.
- In a search or a review, a digit is 0 to 9 in any script, so ² and Ⅷ are punctuation. The letters ʼ
  and ʻ are ignored as accents are, unless the text has no other letter or digit.

### Reviews
- A review judges each pair of groups by itself. So it may suggest one group for each of two that are
  kept apart. Once staff claim one of those matches, the other is no longer suggested, or allowed.
- It lists a dispute even if its registrations haven't arrived.
- A name's characters are counted once case, accents and punctuation are dropped, so ß is two.
- A birth date is split before its accents are dropped, so a ʼ between two digits parts them.
- `accept` writes a set's size as a lookup does, as in `(1,000 registrations)`.

### Crashes
- A change whose save was cut short by a crash is either kept whole or not at all. Staff get no id
  for it, and have to look. If it wasn't kept, the shelter's next change takes its number.
- Crashing or restarting a shelter cancels a `crash NAME saving` that hasn't happened yet. Until then,
  the shelter has no random crashes, which would cancel it too.
