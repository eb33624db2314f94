# The Founder Behind the Curtain

A relay that passes customers' questions to a person, finds simple rules in her answers, and takes over the cases that she approves.
