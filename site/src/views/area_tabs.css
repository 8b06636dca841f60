/* The arrows stand in the row's margins, so that they cover no tab, and move none as they come. */
.area-tabs { position: relative; flex: 1; min-width: 0; margin-right: 1rem; }
.area-tabs :global([role="tab"]) { max-width: 100%; }
.name { overflow: hidden; text-overflow: ellipsis; }

.earlier, .later {
  position: absolute;
  inset-block: 0;
  display: grid;
  place-items: center;
  width: 1rem;
  color: var(--primary-text);
}

.earlier { right: 100%; }
.later { left: 100%; }
.earlier :global(svg), .later :global(svg) { width: 1rem; stroke-width: 3; }
