# What Belongs on This Ballot

A UDP server that derives the ballot for any precinct portion of an election.
