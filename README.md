# Wheelchair triage

An HTTP service that checks a shipment of donated wheelchairs, and proposes which to repair and which to take apart. SPEC.md is the brief.
