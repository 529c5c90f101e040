# Classroom Pen Plotter

A simulated pen plotter that students reach over TCP, for a trial run before they use the real one.
