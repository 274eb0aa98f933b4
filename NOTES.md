# Notes

## Open questions
- Is reaching the shore worth any points? The spec says that the voyage scores fish, so only fish
  score, and the fox keeps them after a rescue.
- Which piece is "beneath the fox" when there's no ice under it, as when it's swimming? The largest.

## Rules that must always hold
1. **Ice is only ever lost.** Nothing brings a cell back, or moves it within the berg.
2. **The berg never rolls without warning me first,** and it goes the way that the warning said.
3. **The ice decides which way it rolls:** the side where its weight hangs beyond its submerged part
   goes down. Chance has no say.
4. **When the berg splits, I keep the piece beneath the fox,** all of it, and nothing else.
5. **I score each fish once, and only above the water.** A fish that I've caught stays caught.
6. **Every voyage ends,** at the shore or with a rescue, and then its score is final.
