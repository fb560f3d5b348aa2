# A case of vine ornaments on 12- and 24-point bodies.
# Lengths are in points, from the top left corner of the block as it prints.

# A running stem that throws off two curls.
ornament scroll-left 48x24 quantity 4
  stem 1.3 M 0 12 C 6 12 7 2.5 15 2.5 C 25 2.5 23 21.5 33 21.5 C 41 21.5 42 12 48 12
  stem 1 M 15 2.5 C 24 2.5 23 19.5 14 19.5 C 7.5 19.5 7.5 10.5 13.5 10.5
  stem 1 M 33 21.5 C 24 21.5 25 4.5 34 4.5 C 40.5 4.5 40.5 13.5 34.5 13.5
  dot 13.8 12.4 2.4
  dot 34.2 11.6 2.4
  leaf M 11 18.6 C 8.6 14.1 4 19.1 1 21.5 C 4.9 20.6 8.4 23 11 18.6
  leaf M 37 5.4 C 39.4 9.9 44 4.9 47 2.5 C 43.1 3.4 39.6 1 37 5.4
ornament scroll-right 48x24 quantity 4
  mirror of scroll-left

# A corner, which is its own mirror image.
ornament bend 24x24 quantity 12
  stem 1.3 M 12 24 C 12 17.4 17.4 12 24 12
  leaf M 15.5 15.5 C 6.7 17.5 4.9 8.5 2 2 C 8.5 4.9 17.5 6.7 15.5 15.5
  leaf M 15.5 15.5 C 8.9 18.2 3.7 21.7 3 17.5 C 2.3 13.3 8.4 15 15.5 15.5
  leaf M 15.5 15.5 C 15 8.4 13.3 2.3 17.5 3 C 21.7 3.7 18.2 8.9 15.5 15.5
  dot 20.5 20.5 1.4

# A stem with a side shoot.
ornament branch-left 24x24 quantity 4
  stem 1.3 M 0 12 C 7 12 9 14.5 14 14.5 C 18 14.5 20 12 24 12
  stem 1.3 M 0 12 C 6.6 12 12 6.6 12 0
  leaf M 9 10.5 C 13.9 16.2 19 7.4 22.5 3 C 17.2 5.6 11.3 3.2 9 10.5
  leaf M 6 13 C 3 18.7 12.1 20.7 17 22.5 C 13 18.7 12.9 13.1 6 13
ornament branch-right 24x24 quantity 4
  mirror of branch-left

# A stem that parts around a bud.
ornament fork 24x24 quantity 4
  stem 1.3 M 12 24 C 12 17.4 6.6 12 0 12
  stem 1.3 M 12 24 C 12 17.4 17.4 12 24 12
  leaf M 12 15 C 4.6 11.5 9.6 5.9 12 1 C 14.4 5.9 19.4 11.5 12 15
  dot 4.5 6.5 1.5
  dot 19.5 6.5 1.5

# A curl to end a stem.
ornament volute-left 24x24 quantity 4
  stem 1.3 M 12 24 C 12 19 21 18.5 21 10.5 C 21 5.5 17.2 2.2 12.6 2.2
  stem 1.1 M 12.6 2.2 C 8.5 2.2 5.8 5 5.8 8.5 C 5.8 14.5 14.6 15 14.8 9.4
  dot 12.8 9 2.5
  leaf M 12.2 22.6 C 14.7 16.5 5.9 16 1 15 C 5.1 18.1 5.6 23.7 12.2 22.6
ornament volute-right 24x24 quantity 4
  mirror of volute-left

# An ivy leaf.
ornament ivy-left 24x24 quantity 2
  stem 1.3 M 12 24 C 12 21 12.6 19 12 15.5
  leaf M 12 16 C 8 21.5 1 17.5 3.5 11 C 6 5 14 6 17.5 0.8 C 17 6 22.5 9 21.5 14.5 C 20.5 19.5 14.5 19.5 12 16 M 11.9 14.5 Q 10.5 10 14.6 6 Q 12 10 11.9 14.5
  stem 0.6 M 12 23 C 13 19.5 17 23.5 20 21.3
  dot 20.3 21 0.9
ornament ivy-right 24x24 quantity 2
  mirror of ivy-left

# A lily, for a finial.
ornament lily 24x36 quantity 2
  stem 1.3 M 12 36 V 18
  leaf M 12 21 C 3.6 16 9.2 8 12 1 C 14.8 8 20.4 16 12 21
  leaf M 11.5 24 C 9 11 1 11 1 17 C 1 20 4 21 5 19 C 3.5 16 8.5 15 11.5 24
  leaf M 12.5 24 C 15 11 23 11 23 17 C 23 20 20 21 19 19 C 20.5 16 15.5 15 12.5 24
  stem 1.6 M 8.5 24.5 H 15.5
  leaf M 12 34 C 7.4 35.3 5.4 30.5 3 27 C 6.9 28.4 12.1 29.2 12 34
  leaf M 12 34 C 11.9 29.2 17.1 28.4 21 27 C 18.6 30.5 16.6 35.3 12 34

# A beaded link.
ornament link 12x12 quantity 8
  stem 1.3 M 0 6 H 12
  dot 6 6 2
  dot 6 1.6 0.9
  dot 6 10.4 0.9

# A small trefoil to end a stem.
ornament bud 12x12 quantity 8
  stem 1.3 M 6 12 V 8
  leaf M 6 9 C 2.1 6.9 4.7 3.5 6 0.6 C 7.3 3.5 9.9 6.9 6 9
  leaf M 6 10 C 2.6 9.3 -0.6 9.4 0.8 7 C 2.2 4.6 3.7 7.4 6 10
  leaf M 6 10 C 8.3 7.4 9.8 4.6 11.2 7 C 12.6 9.4 9.4 9.3 6 10

# A sprig whose other hand is lost, so only turned designs can use it.
ornament sprig 24x24 quantity 4
  stem 1.3 M 0 12 C 5 12 5 10.5 8 10.5 C 12 10.5 12 13.5 16 13.5 C 19 13.5 19 12 24 12
  leaf M 5 11 C 1.6 4.3 11.6 3 17 1.5 C 12.6 5.4 12.6 11.7 5 11
  leaf M 9.5 11 C 5.1 17.7 15.5 20.2 21 22.5 C 16.9 17.9 17.6 11.2 9.5 11
  dot 20.5 7 1.5
  dot 4.5 17 1.5

# A floret that stands alone.
ornament floret 12x12 quantity 4
  leaf M 7.2 6 C 9.4 4.7 11.2 2.6 11.2 6 C 11.2 9.4 9.4 7.3 7.2 6
  leaf M 6 7.2 C 7.3 9.4 9.4 11.2 6 11.2 C 2.6 11.2 4.7 9.4 6 7.2
  leaf M 4.8 6 C 2.6 7.3 0.8 9.4 0.8 6 C 0.8 2.6 2.6 4.7 4.8 6
  leaf M 6 4.8 C 4.7 2.6 2.6 0.8 6 0.8 C 9.4 0.8 7.3 2.6 6 4.8
  dot 6 6 0.8

# Without these lines, there would be plenty of every usual size.
spacer 48x24 quantity 24
spacer 24x24 quantity 24
spacer 24x12 quantity 30
spacer 24x6 quantity 30
spacer 12x12 quantity 30
spacer 12x6 quantity plenty
spacer 6x6 quantity plenty
