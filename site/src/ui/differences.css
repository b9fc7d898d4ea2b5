.differences { margin: 0; padding-left: 20px; font-size: 13px; }
.differences li { margin: 0; }
.crowds { margin: 0; padding: 8px 12px; border-radius: 14px; font-size: 13px; }
