.shop {
  /* Across a wide window go a margin, the channel in the fryer's frame, a gap, the till and a margin. */
  --shop-margin: 12px;
  --fryer-frame: 10px;
  --column-gap: 24px;
  /* The till is this many pixels wide with text of the usual 16px. */
  --till-pixels: 290;
  --beside-channel: calc(2 * (var(--shop-margin) + var(--fryer-frame)) + var(--column-gap) + var(--till-pixels) * 1px);

  /* The awning, the tickets, the fryer's frame and knobs, the counter and the gaps between them, as
     measured with 16px text. Raise this if one grows. small_windows.tests checks that they fit. */
  --above-and-below-channel: 410px;
  /* The picture's width over its height, from layout.stet. */
  --channel-aspect: 2.47;

  /* The fryer is as large as it can be with the counter still in the window. */
  --channel-width: calc((100dvh - var(--above-and-below-channel)) * var(--channel-aspect));
  --shop-width: clamp(940px, var(--channel-width) + var(--beside-channel), 1440px);

  background: none;
  color: var(--cocoa);
}

.awning {
  position: relative;
  display: flex;
  flex-wrap: wrap;
  align-items: center;
  justify-content: space-between;
  gap: 12px;
  margin-bottom: 30px;
  padding: 8px calc(max(0px, 50% - var(--shop-width) / 2) + var(--shop-margin));
  background: var(--berry);
  color: var(--cream);
}

/* The striped, scalloped edge of the awning. */
.awning::after {
  content: "";
  position: absolute;
  inset: 100% 0 auto;
  height: 20px;
  background:
    radial-gradient(22px 19px at 22px 0, var(--icing) 96%, transparent) 0 0 / 88px 100%,
    radial-gradient(22px 19px at 66px 0, var(--cream) 96%, transparent) 0 0 / 88px 100%;
  filter: drop-shadow(0 3px 2px #0005);
}

h1 { margin: 0; font-size: clamp(1rem, 4.8vw, 1.9rem); font-style: italic; white-space: nowrap; }

nav { display: flex; gap: 2px; }

nav button {
  display: flex;
  align-items: center;
  gap: 6px;
  width: auto;
  min-height: 38px;
  padding: 0 12px;
  border-radius: 19px;
  background: none;
  color: inherit;
  font-weight: 700;
  outline-color: var(--cream);
  white-space: nowrap;
}

nav button:hover { background: #0003; }

main {
  display: grid;
  grid-template-columns: minmax(0, 1fr);
  align-items: start;
  gap: 14px;
  max-width: var(--shop-width);
  margin: 0 auto;
  padding: 0 6px 20px;
}

.kitchen, .wall { display: grid; grid-template-columns: minmax(0, 1fr); gap: 14px; }

.kitchen { container-type: inline-size; }

/* In a wide window, the till stands beside the fryer. */
@media (width > 900px) {
  main {
    /* The till widens with the text, so that its lines don't wrap. */
    --till-width: clamp(var(--till-pixels) * 1px, var(--till-pixels) * 1rem / 16, 35vw);
    grid-template-columns: minmax(0, 1fr) var(--till-width);
    gap: var(--column-gap);
    padding-inline: var(--shop-margin);
  }

  /* There its sales scroll, in the height that the rest leaves in the window. A phone on its side
     can be this wide, but not this tall, and so it lists them in full. */
  @media screen and (height >= 600px) {
    .wall :global(.takings) { container-type: inline-size; }

    .wall :global(.sales) {
      /* A reversed column stays scrolled to its end, where the newest sale is. */
      display: flex;
      flex-direction: column-reverse;
      max-height: max(4.5lh, 100dvh - var(--height-without-sales));
      overflow: hidden auto;
      /* The scroll bar goes in the paper's margin, so that the prices stay in line with the total. */
      margin-inline: -4px -14px;
      padding-left: 4px;
      outline-offset: -2px;
      scrollbar-width: thin;
      scrollbar-color: #a8907b transparent;
    }

    .wall :global(.sales dl) { width: 100cqw; }

    /* This is the same 600px with 16px text, so only enlarged text meets both conditions. The
       till's figures then need the legend's room. */
    @media (height < 37.5em) {
      .wall > :global(.legend) { order: 1; }
    }
  }
}

@media (max-width: 820px) {
  .awning { gap: 4px; padding: 4px 4px 4px 10px; }
  nav button { padding: 0 clamp(6px, 2.4vw, 12px); }
  nav span { display: none; }
}
