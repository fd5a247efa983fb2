# Walking Through the Manuals

An HTTP service that queues how-to pages for testing. SPEC.md describes it.
