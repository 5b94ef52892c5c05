.rub, .alert { margin-top: 0.9rem; }
