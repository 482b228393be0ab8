.##########.
############
############
############
############
############
############
############
############
############
############
.##########.
