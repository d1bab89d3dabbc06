.look-again, .alert { margin: 0.625rem 0 0; }
