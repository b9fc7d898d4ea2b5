.details {
  top: 156px;
  right: 12px;
  display: grid;
  gap: 12px;
  width: 340px;
  max-height: calc(100% - 230px);
  padding: 12px 16px 16px;
  overflow: auto;
  font-size: 13px;
}

.on-left { right: auto; left: 12px; }
header { display: flex; align-items: center; justify-content: space-between; }
h2 { margin: 0; font-size: 20px; font-weight: 700; color: inherit; }

/* A narrow window has the controls and the vans down its right side. */
@media (max-width: 860px) {
  .details { right: 64px; }
}

@media (max-width: 600px) {
  .details { inset: auto 64px 72px 12px; width: auto; max-height: 42%; }
}

/* On a tall phone, the card fits below them. */
@media (max-width: 600px) and (min-height: 700px) {
  .details { right: 12px; }
}
