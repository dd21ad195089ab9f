# markers
Separates experiment markers that overlap on eight shared wires, and assembles them into trials.
