# Signup Funnel Counter
A TCP server that groups anonymous events into visits, and counts how far the visits got through a sequence of steps.
