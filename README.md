# Accreditation Until Elimination

An HTTP service for championship passes. Teams' access follows the bracket, and each delegation's staff passes shrink as its athletes go out.
