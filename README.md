# Screen Direction Checker

A web service where script supervisors enter each scene's overhead diagram, and see which cuts cross
the action axis.
