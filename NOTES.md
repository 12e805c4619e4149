# Notes

## Open questions
- **Who may use a name?** SPEC.md has no accounts, so a name belongs to whoever is connected under it.
- **How uneven may a split be?** The cheapest cut would nearly always send the newcomer, who has talked to nobody, to an empty lounge. So each side gets at least a quarter of the people, where groups allow that, and the cut is the smallest found among those splits.
- **Should anything survive a restart?** SPEC.md doesn't ask for it, so nothing does.

## Rules that always hold
1. While I'm connected, I'm in exactly one lounge.
2. My lounge never has more people than its limit.
3. I'm never separated from the roommates that I agreed to stay with.
4. A message reaches exactly those who were in the lounge when it was accepted, once each and in the same order, even during a split.
5. Whenever I'm moved I'm told, before I hear anything from the new lounge.
6. A split cuts as few active exchanges as the server can find.
