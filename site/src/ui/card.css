.details {
  top: 156px;
  right: 12px;
  display: grid;
  gap: 12px;
  width: 340px;
  max-height: calc(100% - 230px);
  padding: 12px 16px 16px;
  overflow: auto;
  font-size: 13px;
}

.on-left { right: auto; left: 12px; }
header { display: flex; align-items: center; justify-content: space-between; }
h2 { margin: 0; font-size: 20px; font-weight: 700; color: inherit; }

@media (max-width: 600px) {
  .details { inset: auto 12px 72px; width: auto; max-height: 42%; }
}
