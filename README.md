# qform

A command for binary quadratic forms Ax² + Bxy + Cy² of negative discriminant, in integers of any size.
