.mark {
  display: inline-grid; place-content: center; flex: none; box-sizing: border-box;
  width: 1.05rem; height: 1.05rem; border-radius: 50%; line-height: 1;
}
.mark-present { background: var(--primary-text); print-color-adjust: exact; forced-color-adjust: none }
.mark-absent { border: 1.5px solid var(--input) }
.mark-unknown::before { content: "?"; font-weight: 700; color: var(--muted-foreground) }
.mark-label { display: inline-flex; align-items: center; gap: 0.35rem; vertical-align: bottom }
