name Maker and Breaker
board .../.../...
# X needs a line, and O only has to stop that.
x shape a1 b1 c1
x shape a1 b2 c3
full o
