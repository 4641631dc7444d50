# relate

Decides whether points, lines and polygons touch, cross, overlap or contain one another, from one
exact table of how their interiors, boundaries and exteriors meet.
