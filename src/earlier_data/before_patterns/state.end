
171029456 12028 22 2 4572
