.verdict {
  flex: none;
  padding: 0.05rem 0.4rem;
  border-radius: 1rem;
  background: color-mix(in srgb, currentcolor 11%, white);
  font-size: 0.75rem;
  font-weight: 700;
  white-space: nowrap;
}

.took-asleep { color: var(--asleep); }
.took-curious { color: var(--curious); }
.took-watchful { color: var(--watchful); }
.took-warning { color: var(--warning-sign); }
.took-panic { background: var(--panic); color: white; }
