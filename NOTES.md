# Notes

## Open questions
- **Which file formats do the onboard systems load?** SPEC.md names no product, so every system gets
  a CSV file in its own origin, axes, units and angles, to be typed in or imported.
- **Does an entry change when both of its ends ride on the mount that's lowered?** SPEC.md says that
  entries to or from its sensors change, but these two haven't moved apart. The entry stays the
  same, unless the mount swings and the entry is in the ship's axes.
- **Should settings be written while routes disagree?** They aren't, since nobody knows which route
  is right.

## Rules that must always hold
1. Converting a system's settings back gives the place and tilt that were surveyed, within rounding.
2. If two routes to a point disagree beyond tolerance, I'm told, and no settings are written.
3. Routes are never averaged: a second route changes no number in any setting.
4. Lowering a mount changes the entries to or from its sensors, and every other entry stays
   identical.
5. Every system gets settings for every mount position, and none is left over from an older survey.
6. Writing settings never destroys a file of mine.
