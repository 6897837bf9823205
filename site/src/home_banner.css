.banner {
  display: flex;
  gap: clamp(1rem, 4vw, 2.5rem);
  align-items: center;
  padding: clamp(1rem, 3vw, 1.75rem) clamp(1rem, 4vw, 2.5rem);
  border-radius: calc(var(--radius) * 1.5);
  background: var(--night);
  color: #dfe6ef;
}
.story { display: grid; flex: 1; gap: 0.75rem; justify-items: start }
.story > * { margin: 0 }
.story h2 { font-size: clamp(1.35rem, 3vw, 2rem); color: white }
progress { width: min(100%, 28rem); background: #ffffff26 }
progress::-webkit-progress-bar { background: none }
progress::-webkit-progress-value { background: var(--brass) }
progress::-moz-progress-bar { background: var(--brass) }
button { border-color: #ffffff55; background: #ffffff14; color: white }
button:hover { background: #ffffff2b }
