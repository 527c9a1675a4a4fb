# netcenter
A Stet package that finds a network's exact diameter, radius, center, rim and most central nodes, usually with far fewer searches than there are nodes.
