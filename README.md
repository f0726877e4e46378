# chartfit

Recomposes one chart for banners, posters and phone screens.
