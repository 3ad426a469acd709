# Notes

## Open questions about the spec
- **Is beating the noise enough to be noticeable?** The spec says "only if". A narrow mark can beat
  the noise on the wall and still be blurred below it in the picture. The sheet calls that "lost in
  blur" and not noticeable, so that no trainee is marked wrong for it. It gives both numbers.
- **May two pipes, or two cables, share a cell?** The spec refuses only a pipe with a cable, so they
  may, as in a tee or a bundle.

## Rules that must always hold
1. A pipe and a cable never share a cell. Such a wall is refused, and I'm told the names of both.
2. A feature is called noticeable only if taking it out changes the surface temperature by more
   than the camera's noise.
3. Every feature that I hid is on the answer sheet exactly once.
4. The temperatures are those of real heat flow: what goes into the wall comes out of it.
5. The practice picture doesn't give the answers away, and never lies beside another wall's answers.
6. The same description always makes the same picture, and the luck of the noise never changes an
   answer.
