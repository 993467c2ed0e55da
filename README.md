# Let the River Carry It

A terminal game about trading across a border that follows a wandering river.
