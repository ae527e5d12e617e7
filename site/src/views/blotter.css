.blotter {
  --row-gap: 0.4rem;
  display: flex;
  flex-direction: column;
  gap: var(--row-gap);
  padding: 1.1rem 1rem 1rem;
  border-radius: 14px;
  background: radial-gradient(ellipse at 50% 40%, #2d5a4a, var(--leather) 60%, #16312a);
  outline: 1px solid #e0b66155;
  outline-offset: -8px;
  box-shadow: 0 6px 24px #0008, inset 0 1px 0 #fff2;
}

header { display: flex; flex-wrap: wrap; align-items: baseline; gap: 0 0.7rem; padding: 0 0.7rem }
h2 { margin: 0; font-size: 1.45rem; letter-spacing: 0 }
p { margin: 0 }
.sender { font-style: italic; color: var(--faded) }
.tally { margin-left: auto }

.stages { flex: 1; display: grid; grid-template-columns: 1fr 1fr; outline: none }

footer { position: relative; display: flex; flex-wrap: wrap; justify-content: center; gap: 0.3rem }
.blotter :global(.ghost:enabled:hover) { background: #fff2 }
.hand-over, .below-paper { display: none }

/* A notice hangs above the tools, so it never moves them. */
.notice {
  position: absolute;
  inset: auto 0 100%;
  display: none;
  padding: 0.4rem 0.6rem 0.2rem;
  line-height: 1.2;
  text-align: center;
  font-style: italic;
  color: var(--brass);
}

/* This is always kept empty for it, between the letter and the tools. With the gap below it, it's as
   tall as a notice's lines, at 1.3rem each, and its padding. */
.notice-room {
  display: none;
  height: calc(var(--notice-lines) * 1.3rem + 0.6rem - var(--row-gap));
  margin-top: calc(-1 * var(--row-gap));
}

/* One line is enough here, since a second fits in the empty margin at the foot of the stages. */
@media (max-width: 980px) {
  .notice, .notice-room { display: block }
  .notice-room { --notice-lines: 1 }
}

/* A phone keeps the tools in view, whether it's upright or on its side. */
@media (max-width: 620px), (max-width: 980px) and (max-height: 500px) {
  .blotter { padding: 0.6rem 0 0; outline: none }
  h2 { font-size: 1.2rem }
  .among-tools { display: contents }

  footer { position: sticky; bottom: 0; gap: 0; border-radius: 0 0 14px 14px; background: #12281f }
  footer :global(button) { flex: auto; flex-direction: column; gap: 0.1rem; padding: 0.5rem 0; font-size: min(0.85rem, 3.8vw) }
  .hand-over { display: inline-flex; border-radius: 0 0 14px; color: #fff; background: var(--wax) }
  .notice { background: inherit }

  /* What takes the focus is scrolled clear of the tools and three lines of notice. */
  .stages :global(button), .below-paper :global(button) { scroll-margin-bottom: 8.25rem }
}

@media (max-width: 620px) {
  .stages { grid-template-columns: 1fr }
  .sender, .among-tools { display: none }
  .notice-room { --notice-lines: 3 }

  /* The back's stage overlaps this (stage.css), and would take its clicks but for the z-index. */
  .below-paper { display: block; z-index: 0; align-self: center }
}
