# Restore deleted items in Daybook

Canceled the wrong meeting?

1. Sign in to Daybook with your work account.
2. Open the **Events** menu, and choose **Trash**.
3. Select the items that you want back, and click **Restore**.

If Daybook shows an error, [contact support](https://example.com/support).

Items stay in the trash for 60 days, and are then removed for good.

Guests can restore items that someone else has shared with them.
