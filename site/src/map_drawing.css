.source-map { display: grid; gap: 0.5rem; margin-inline: 0 }

/* The padding leaves room for the zoom buttons. */
.sheet { display: block; width: 100%; height: auto; padding-bottom: 2rem }
figcaption { color: var(--muted-foreground); font-size: 0.85rem }

.arrow { color: var(--input) }
.arrow.shared { color: var(--destructive) }
.arrow path { fill: none; stroke: currentColor; stroke-width: 1.5; stroke-linejoin: round }
.arrow .head { fill: currentColor; stroke: none }
.arrow .back { stroke-dasharray: 4 3 }
.fork { fill: var(--muted-foreground) }

.node {
  display: flex;
  align-items: center;
  gap: 8px;
  height: 100%;
  padding-inline: 10px;
  border: 1px solid var(--input);
  border-radius: 6px;
  background: var(--card);
  color: var(--foreground);
  font-size: 13px;
  line-height: 1.2;
  text-decoration: none;
}

a.node:hover { text-decoration: underline }
.node.shared { border: 2px solid var(--destructive); background: var(--destructive-soft) }

.node span {
  display: -webkit-box;
  -webkit-box-orient: vertical;
  -webkit-line-clamp: 3;
  overflow: hidden;
  overflow-wrap: anywhere;
}

.person {
  justify-content: center;
  border: 0;
  border-radius: 28px;
  background: var(--foreground);
  color: var(--background);
  font-weight: 600;
}
