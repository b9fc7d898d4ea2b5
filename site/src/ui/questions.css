.question { width: 400px; }
