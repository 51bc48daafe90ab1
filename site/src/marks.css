.harmony { color: var(--harmony); }
.sigh { color: var(--sigh); }
.clash { color: var(--clash); }
.alone { color: #a79cc4; }

.beat, .mark { fill: currentColor; }
.mark.alone { fill: none; stroke: currentColor; stroke-width: 2; }
.glow { opacity: 0.13; transition: opacity 0.5s; }
.sigh .glow { opacity: 0.22; }
.now .glow { opacity: 0.45; transition-duration: 0.05s; }

.bolt, .gap { fill: none; stroke: currentColor; stroke-linecap: round; stroke-linejoin: round; }
.bolt { stroke-width: 3.5; }
.gap { stroke-width: 2; stroke-dasharray: 1 9; }
.now .bolt { stroke-width: 6; filter: drop-shadow(0 0 8px currentColor); }

@media (forced-colors: active) {
  .now .glow { opacity: 0.3; }
}

.legend {
  display: flex;
  flex-wrap: wrap;
  justify-content: center;
  gap: 0.3rem 1.3rem;
  margin: 0.7rem 0 0;
  padding: 0;
  font-size: 0.82rem;
  color: var(--soft-ink);
}

.legend li { display: flex; align-items: center; gap: 0.4rem; margin: 0; }
.legend svg { width: 1.3rem; border-radius: 50%; background: var(--night); }
