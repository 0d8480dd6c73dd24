stet 55 sha384:26ddffcae810c9e652173bd82c143449b901fbec22662ef3d37be99e9c436ea6b13803723d2f2c6d0cbd96cded67af8a

// All that this program may access. If its code needs more, stet check says what to add.
limits src/main.stet
  // It edits $1, $--guide or guide.txt, and rescue files beside $1 or in $HOME. A limit can't name
  // the folder that $1 is in, so the claim at the top of src/main.stet says what may write.
  may edit anything
