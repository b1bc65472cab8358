input { background: #fffdf6; font: bold 1.4rem var(--font-typed); letter-spacing: 0.15em; text-transform: uppercase }
p { margin: 8px 0; color: var(--faded-ink) }

ul {
  display: grid;
  grid-template-columns: repeat(auto-fill, minmax(4.8rem, 1fr));
  align-content: start;
  height: min(15rem, 35dvh);
  margin: 0;
  padding: 0;
  overflow-y: auto;
  list-style: none;
}

li { margin: 2px 0 }
