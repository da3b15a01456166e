# Condenser Tube Testing

An HTTP service that keeps the testing queue for a power station's condenser. See SPEC.md.
