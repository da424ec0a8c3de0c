# Notes

## Open questions
- **Can the plate wait for a late row?** SPEC.md doesn't say how the plate moves. We assume that it
  moves one line for each sweep from the first row on, and can't stop. So a sweep that goes by without
  its row spoils the plate.
- **Do the sensors report brightness?** Timing alone can't show how well a face reflects. We assume
  that each pulse comes with its height, and that the beam crosses the sensors at a fixed power.
- **Who drives the motor?** We assume that it has its own controller. The driver only judges its speed.

## Rules that must always hold
1. On a good plate, every row of my bitmap was exposed once, in order, on consecutive sweeps.
2. Every row has exactly its original dots. None is added, dropped or moved to another's place.
3. A missed sensor pulse never puts one face's corrections on another face.
4. Nothing is exposed until both the speed and the faces are locked.
5. If my plate is spoiled, I'm told, and it's never called good afterward.
6. An even tint comes out even: every face puts its dots in the same places, with the same energy.
7. The laser is never driven above its limit, or left on.
