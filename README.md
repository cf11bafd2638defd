# The Orchard's Frost Night

An overnight board that projects cooling in each orchard block, and says when to start wind machines.
