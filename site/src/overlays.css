.across, .down { position: absolute; font-size: 0.68rem; line-height: 1; color: #86a6b6; pointer-events: none; }
.across { bottom: 0.3rem; translate: -50% 0; }
.down { left: 0.4rem; translate: 0 -120%; }

/* A high-contrast theme leaves the water dark, so the marks have to keep their own colors too. */
.mark { position: absolute; display: flex; translate: -50% -50%; font-size: clamp(0.85rem, 1.5vw, 1.2rem); color: var(--marked); forced-color-adjust: none; pointer-events: none; }
.mark.right { color: var(--right); }
.mark.wrong { color: var(--wrong); }

.tale {
  position: absolute;
  inset: 58% 14% auto;
  margin: 0;
  font: italic clamp(0.85rem, 2vw, 1.6rem) / 1.45 var(--font-heading);
  color: #a9c8d4;
  text-align: center;
  text-wrap: balance;
  pointer-events: none;
}
