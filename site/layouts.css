/* Every size of window that a stylesheet cares about is named here, and used elsewhere as
   `@variant short { … }`. The build turns that into a plain media query. These names are all that's
   taken from Tailwind, which comes with Stet, so its theme is emptied. */
@import "tailwindcss/theme" source(none);
@theme { --*: initial; }

/* A window gets just one of four layouts. The sizes in pixels are for the usual 16 to a rem.

                       | under 640 wide | 640 to 767 | 768 or more
      480 or more high | upright        | upright    | desk
      under 480 high   | cramped        | sideways   | sideways

   desk      The panel is beside the chart. This is what the rules give outside any variant.
   upright   As on a phone, the panel scrolls under the chart.
   sideways  As on a phone on its side, a narrow panel is beside the chart.
   cramped   The panel is under the chart, and there's little room to pin anything.

   state/layout.stet has the query for cramped too, and the sizes for the forces' labels. */
@custom-variant upright (@media (width < 48rem) and (height >= 30rem));
@custom-variant sideways (@media (width >= 40rem) and (height < 30rem));
@custom-variant cramped (@media (width < 40rem) and (height < 30rem));

/* Upright or cramped. */
@custom-variant stacked (@media (width < 40rem) or ((width < 48rem) and (height >= 30rem)));

/* Sideways or cramped. */
@custom-variant short (@media (height < 30rem));

/* Any but a desk. */
@custom-variant compact (@media (width < 48rem) or (height < 30rem));

/* The rest are changes within those layouts. The first four come in as a window narrows. */
@custom-variant lessons-below-title (@media (width < 78rem));
@custom-variant instruments-in-bars (@media (width < 70rem));
@custom-variant tools-without-icons (@media (width < 56rem));
@custom-variant small-title (@media (width < 22.5rem));

/* A short window that's wider than it's high, if the panel is underneath or leaves room. */
@custom-variant instruments-beside-chart {
  @media (height < 30rem) and (orientation: landscape) and ((width < 40rem) or (48rem <= width < 70rem)) { @slot }
}

/* Stacked, and high enough that a pinned chart leaves the panel some room. */
@custom-variant room-to-pin {
  @variant stacked { @media (height >= 17.5rem) { @slot } }
}

/* The helm needs the title's row even on an upright phone. */
@custom-variant untitled {
  @variant short { @slot }
  @variant upright { .at-helm & { @slot } }
}
