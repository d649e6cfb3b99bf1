# Pool dosing planner

An HTTP service that computes a saturation index from pool readings, and plans chemical additions
in a safe order.
