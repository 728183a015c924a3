svg { display: block; width: 100%; max-width: none }
