# Restore deleted items in Orbit Drive

Files and folders go to the trash before they're gone for good.

1. Sign in to Orbit Drive with your work account.
2. Open the **Files and sharing** menu, and choose **Trash**.
3. Select the items that you want back, and click **Restore**.

If Orbit Drive shows an error, [contact support](https://example.com/support).

Items stay in the trash for 30 days, and are then removed for good.

Guests can restore items that someone else has shared with them.
