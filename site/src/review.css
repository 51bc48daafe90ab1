.review { display: grid; justify-items: center; gap: 0.35rem; text-align: center; outline: none; animation: rise 0.4s ease-out; }
h2 { display: flex; gap: 0.6rem; margin: 0; font: italic 700 1.6rem/1.2 var(--font-heading); }
p { margin: 0; font-size: 0.92rem; color: var(--soft-ink); }
.choices { display: flex; flex-wrap: wrap; justify-content: center; gap: 0.5rem; margin-top: 0.2rem; }

.stars { font-style: normal; color: #9a8fb055; white-space: nowrap; }
.won { color: #e39a00; }

/* Forced colors give every star one color, so those that aren't won are hollow. */
@media (forced-colors: active) {
  .stars, .won { color: inherit; }
  .stars > :not(.won) { position: relative; visibility: hidden; }
  .stars > :not(.won)::before { content: "☆"; position: absolute; visibility: visible; }
}

@keyframes rise { from { opacity: 0; } }
