# Faults Along the Cloth

An HTTP service for a weaving mill. It maps the faults that inspectors find on finished rolls back
to what happened on the loom, grades each roll, and recognizes faults that repeat with a roller.
