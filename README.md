# congruence
Disjoint sets whose members have named fields that point at other members. Declaring two nodes the same also merges whatever their matching fields point at.
