.title { padding: 10px 16px; }
h1 { margin: 0; font-size: 20px; font-weight: 700; line-height: 1.25; color: #d23f73; }
.clock { font-weight: 700; }
.cones { font-size: 12px; }

.legend { padding: 8px 14px; font-size: 12px; }
.legend figcaption { margin: 0; font-size: inherit; color: inherit; }
.ticks { display: grid; grid-template-columns: repeat(7, 1fr); text-align: center; font-size: 10px; }

/* These are the colors in draw/rings.stet. */
.scale {
  height: 9px;
  margin: 4px 0 2px;
  border-radius: 5px;
  background: linear-gradient(to right, #d2fff0 7%, #fff3b4, #ffc59c, #ff9cb0, #de6bb0, #9c5cc0, #5f4aa0 93%);
}

.controls { display: flex; gap: var(--bar-gap); padding: var(--bar-padding); }
