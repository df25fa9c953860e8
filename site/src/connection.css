.connection {
  --thread: 2px solid var(--destructive);
  display: grid;
  grid-template-columns: repeat(2, minmax(0, 1fr));
  width: 100%;
  max-width: 36rem;
  margin-inline: auto;
  font-size: 0.85rem;
}

ol { display: flex; flex-direction: column; margin: 0; padding: 0 0.3rem; list-style: none }
li { display: flex; flex-direction: column; align-items: center; margin: 0 }

/* The shorter chain's last line stretches, so that both reach the join. */
li:last-child { flex: 1 }
li::after { content: ""; flex: 1; min-height: 1.2rem; border-left: var(--thread) }
li:last-child::after { min-height: 0.3rem }

.join {
  grid-column: 1 / -1;
  height: 0.75rem;
  margin-inline: calc(25% - 1px);
  border: var(--thread);
  border-top: 0;
  border-radius: 0 0 0.75rem 0.75rem;
}

.meeting { grid-column: 1 / -1; display: grid; justify-items: center }
.meeting::before { content: ""; height: 1.1rem; border-left: var(--thread) }
.meeting .kicker { margin-top: 0.3rem; color: var(--destructive) }

.box {
  position: relative;
  display: flex;
  align-items: center;
  gap: 0.4rem;
  padding: 0.4rem 0.65rem;
  border: 1px solid var(--input);
  border-radius: var(--radius);
  background: var(--card);
  color: var(--foreground);
  line-height: 1.25;
  overflow-wrap: anywhere;
  text-decoration: none;
}

a.box:hover { text-decoration: underline }

/* The arrowhead. */
a.box::before {
  content: "";
  position: absolute;
  top: -8px;
  left: calc(50% - 5px);
  border-inline: 5px solid transparent;
  border-top: 7px solid var(--destructive);
}

.person { border: 0; border-radius: 1rem; background: var(--foreground); color: var(--background) }
.meeting .box { border: var(--thread); background: var(--destructive-soft); font-weight: 600 }
