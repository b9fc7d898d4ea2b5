.title { top: var(--corner-top); left: 12px; padding: 10px 16px; max-width: var(--corner-width); }
h1 { margin: 0; font-size: 20px; font-weight: 700; line-height: 1.25; color: #d23f73; }
.clock { font-weight: 700; }
.cones { font-size: 12px; }

.legend { left: 12px; bottom: 12px; width: 240px; padding: 8px 14px; font-size: 12px; }
.legend figcaption { margin: 0; font-size: inherit; color: inherit; }
.ticks { display: grid; grid-template-columns: repeat(7, 1fr); text-align: center; font-size: 10px; }

/* These are the colors in draw/rings.stet. */
.scale {
  height: 9px;
  margin: 4px 0 2px;
  border-radius: 5px;
  background: linear-gradient(to right, #d2fff0 7%, #fff3b4, #ffc59c, #ff9cb0, #de6bb0, #9c5cc0, #5f4aa0 93%);
}

.controls { right: 12px; bottom: 12px; display: flex; gap: 2px; padding: 6px; }

@media (max-width: 1000px) {
  .legend { display: none; }
}

/* A narrow window has the controls and the vans down its right side. */
@media (max-width: 860px) {
  .title { padding: 6px 12px; }
  h1 { font-size: 17px; }
  .cones { font-size: 11px; }
  .controls { top: 176px; bottom: auto; flex-direction: column; }
}

/* A short one has no room for both there, so the controls go along the top, beside the vans. */
@media (max-width: 860px) and (height < 450px) {
  .controls { top: 12px; right: 66px; flex-direction: row; }
}
