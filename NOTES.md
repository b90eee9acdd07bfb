# Notes

## Rules that must always hold

1. A colder winter never lowers my home's allowance.
2. My emergency delivery in dangerous cold is never refused, and the hardship fund pays whatever
   my allowance doesn't.
3. Every invoice is divided to the cent among the allowance, the hardship fund and the household.
4. I'm not billed for what my allowance could have paid, and it never pays more than it has left.
5. No delivery is paid for twice, and none that was accepted is lost.
6. Spreading a delivery over its days neither adds heat nor loses any.
7. Other households can't see my home's support, deliveries or heat.
