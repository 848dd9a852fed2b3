# Notes

## Rules that must always hold
1. Two of my points are linked exactly when none of the others is strictly inside the region between them. A point on its border never blocks the link.
2. Widening the region only ever removes links. The setting recorded for a link is exact: the link is there up to that setting, and gone at every wider one.
3. At every supported setting, I can get from any point to any other along links.
4. When a link is refused, I'm told a point that's strictly inside its region: the first to enter as the region widens from the link's midpoint, and the lowest index if several tie. So a pair's blocker is the same at every setting, and from either end.
5. `links`, `neighbors` and `neighbors_of` give me the same graph, in order and with nothing listed twice.
6. Every call with valid arguments gives me an answer, if there's memory and stack for it.
7. After any run of edits, every answer, including which blocker is named, is the one that I'd get by building afresh from the present points in their present order. A list of moves leaves the points where its single moves would, made in that order.
8. A report lists exactly the pairs whose last setting changed over the whole edit, each with the right values before and after. So a list of one move gives just the report that the single move gives.
9. A try, or an edit that fails, changes no answer.
10. A program that uses any of the package's calls can be proved and released, with no proof work of mine. If it trusts a published version, it assumes that version's claims.

## Other rules
- No points, or one, make a graph with no links.
- `explain` names the first of its two indexes that isn't a point's, even if they're the same.
- An empty list of moves changes nothing, and gives an empty report.
- A point that comes up several times in a list counts once toward the tenth at which the list builds afresh.
- A skeleton that grew a point at a time answers about as fast as one built in one go.
