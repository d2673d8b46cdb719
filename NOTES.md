# Notes

## Open questions
1. **Does a place with no level of its own take its folder's?** The spec says that "a place without
   a sharing level is withheld". A disclosure can't be taken back, so that is read strictly: such a
   place is withheld even in a public or restricted folder, and a folder can only make its places
   stricter. The review lists these places, since planners get no area for them.
2. **Should a withheld name that's found in a public description stay in the copy?** The spec asks
   for a review of such names, and also that withheld details don't remain. So the whole description
   (or public name) is left out of the copy, and the review says why.
3. **How large is a grid square?** The spec doesn't say. It's 0.02 degrees, about 2.2 km by 1.6 km
   at 45° north. The office should settle this before it sends its first copy, since copies on
   different grids can be laid over each other to narrow a place down.

## Rules that must always hold
1. A place that we haven't given a sharing level is withheld.
2. The strictest level on a place, or on any folder around it, wins.
3. Moving a restricted point within its grid square never changes the shared file.
4. A protected (restricted or withheld) place's name, description and camera view are never copied,
   and the copy is made of approved fields only.
5. Every part of a restricted place lies in an area where planners are told to consult us.
6. If public text gives a protected name, our review tells us, and the name isn't in the copy.
7. We never get a new copy without its private review, and our own map is never overwritten.
