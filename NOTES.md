# Notes

## Open questions
- **Who may retract a claim?** The spec says "staff". Here any shelter that holds a claim may retract
  it, since the shelter that made a wrong claim may have closed. The lookup says who retracted it.
- **Does a chain count if a registration in the middle hasn't arrived yet?** Here it does. The claims
  stand, so the group is shown whole, with that member marked as not received.

## Rules that must always hold
1. Two registrations are in one group exactly when a chain of standing claims links them. So a
   retraction splits a group only if no other chain connects it.
2. Retracting a claim retracts only that claim. Another shelter's claim about the same pair survives.
3. A retracted claim never comes back, however late or often an old message arrives.
4. Shelters that have received the same changes show the same groups, whatever the order and despite
   restarts.
5. Nothing that a shelter has confirmed to its staff or shown to a peer is lost in a crash, and no id
   ever names two changes.
6. Shelters that can reach each other catch up, even if the shelter that made a change is gone.
7. When shelters edit the same detail without seeing each other's edit, neither value is lost.
