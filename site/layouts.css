/* The board's layouts, and when each applies. A view's own stylesheet says how its parts look in
   one, as in `@variant short { … }`. Several can apply at once, so write them in this order.

                        1280 × 800   820 × 1180   390 × 844   360 × 640   740 × 360
     stacked                             yes         yes         yes         yes
     short                                                       yes         yes
     phone                                           yes         yes         yes
     sideways                                                                yes

   With none of them, the nest lies between the two coops. The sizes are in rems, so enlarging the
   text has the same effect as shrinking the window. A query that only one part needs is written
   beside that part. */

/* Browsers can't name a media query, so the build does it with Tailwind's variants. The page takes
   nothing else from Tailwind. */
@import "tailwindcss/theme" layer(theme);
@theme { --*: initial }

/* The coops go above the nest. */
@custom-variant stacked (@media (max-width: 52rem));

/* Everything is packed tight, so that a whole turn fits without scrolling. */
@custom-variant short {
  @media (max-width: 52rem) and (max-height: 42rem), (max-height: 30rem) { @slot; }
}

/* The title takes two lines, which leaves room for three buttons beside it. */
@custom-variant phone {
  @media (max-width: 30rem), (max-height: 30rem) { @slot; }
}

/* The nest has one side of the screen, and the rest of the turn has the other. */
@custom-variant sideways (@media (min-width: 35rem) and (max-height: 30rem));

/* This is for a part that's the same in either. */
@custom-variant stacked-or-short {
  @media (max-width: 52rem), (max-height: 30rem) { @slot; }
}
