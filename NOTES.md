# Notes

## Open questions
- **What if two clock offsets fit a guest's dives equally well?** On a boat that keeps the same hours every day, skipping the first day looks just like skipping the last with a watch that's a day out. The spec says that dives are never shifted, so unless the profiles settle it, those dives stay unmatched and the review says so.
- **Which files come in?** The spec names no format, so the roster and the recordings are CSV.
- **What's brief, fast or long?** The spec gives no numbers, so each is an option with a default.

## Rules that must always hold
1. My dive computer gets one clock offset, unless a reset is recorded.
2. If I skip a dive, my later dives are never shifted onto the wrong outings.
3. Each dive that I recorded matches at most one outing, and no outing gets two dives from my computer unless it was reset between them.
4. No dive of mine is lost: it's in my logbook even if it matches nothing, and a brief surfacing doesn't make it two.
5. The guides hear of every fast ascent, and of every long depth difference between assigned partners.
6. A wrong watch clock never makes partners who stayed together look as if they drifted apart.
